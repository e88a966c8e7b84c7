<svg xmlns="http://www.w3.org/2000/svg" width="502" height="760" viewBox="-60 -124 502 760" font-family="&#39;Liberation Sans&#39;, Arial, Helvetica, sans-serif">
<title>Aber / Rivermouth</title>
<rect class="paper" x="-60" y="-124" width="502" height="760" rx="0" fill="#ffffff"/>
<rect class="header" x="-60" y="-124" width="502" height="124" rx="0" fill="#16233b"/>
<text class="origin" x="-12" y="-69" font-size="34" font-weight="bold" text-anchor="start" fill="#ffffff">Aber</text>
<text class="origin" x="-12" y="-34" font-size="26" font-weight="normal" text-anchor="start" fill="#ffffff">Rivermouth</text>
<text class="title" x="394" y="-56" font-size="18" font-weight="bold" text-anchor="end" fill="#ffd45c">Trains from here</text>
<rect class="rule" x="0" y="83" width="56" height="2" rx="0" fill="#d3d8e0"/>
<text class="station" x="64" y="80" font-size="16" font-weight="bold" text-anchor="start" fill="#16233b">Bryn</text>
<text class="station" x="64" y="98" font-size="14" font-weight="normal" text-anchor="start" fill="#4b566b">Hill</text>
<rect class="rule" x="0" y="167" width="32" height="2" rx="0" fill="#d3d8e0"/>
<text class="station" x="40" y="164" font-size="16" font-weight="normal" text-anchor="start" fill="#4b566b">Cwm</text>
<text class="station" x="40" y="182" font-size="14" font-weight="normal" text-anchor="start" fill="#4b566b">Valley</text>
<rect class="badge" x="40" y="194" width="20" height="20" rx="4" fill="#d7263d"/>
<text class="code" x="50" y="208" font-size="12" font-weight="bold" text-anchor="middle" fill="#ffffff">X</text>
<path class="arrow" d="M 64 204 h 11 m -4 -4 l 4 4 l -4 4" fill="none" stroke="#16233b" stroke-width="2"/>
<rect class="badge" x="80" y="194" width="20" height="20" rx="4" fill="#1a8a4a"/>
<text class="code" x="90" y="208" font-size="12" font-weight="bold" text-anchor="middle" fill="#ffffff">L</text>
<text class="note" x="108" y="201" font-size="12" font-weight="bold" text-anchor="start" fill="#16233b">Change at Bryn</text>
<text class="note" x="108" y="215" font-size="12" font-weight="normal" text-anchor="start" fill="#4b566b">Hill</text>
<rect class="rule" x="0" y="255" width="32" height="2" rx="0" fill="#d3d8e0"/>
<text class="station" x="40" y="252" font-size="16" font-weight="bold" text-anchor="start" fill="#16233b">Dôl</text>
<text class="station" x="40" y="270" font-size="14" font-weight="normal" text-anchor="start" fill="#4b566b">Meadow</text>
<rect class="rule" x="268" y="167" width="32" height="2" rx="0" fill="#d3d8e0"/>
<text class="station" x="308" y="164" font-size="16" font-weight="bold" text-anchor="start" fill="#16233b">Eglwys</text>
<text class="station" x="308" y="182" font-size="14" font-weight="normal" text-anchor="start" fill="#4b566b">Church</text>
<rect class="halo" x="-15" y="69" width="30" height="30" rx="15" fill="#ffd45c"/>
<path class="lane" d="M 0 0 V 283" fill="none" stroke="#d7263d" stroke-width="8"/>
<circle class="dot" cx="0" cy="0" r="7" fill="#ffffff" stroke="#d7263d" stroke-width="4"/>
<circle class="dot" cx="0" cy="84" r="7" fill="#ffffff" stroke="#d7263d" stroke-width="4"/>
<circle class="dot" cx="0" cy="256" r="7" fill="#ffffff" stroke="#d7263d" stroke-width="4"/>
<rect class="badge" x="-10" y="17" width="20" height="20" rx="4" fill="#d7263d"/>
<text class="code" x="0" y="31" font-size="12" font-weight="bold" text-anchor="middle" fill="#ffffff">X</text>
<rect class="badge" x="-10" y="273" width="20" height="20" rx="4" fill="#d7263d"/>
<text class="code" x="0" y="287" font-size="12" font-weight="bold" text-anchor="middle" fill="#ffffff">X</text>
<path class="lane" d="M 24 0 V 108 A 14 14 0 0 0 38 122 H 254 A 14 14 0 0 1 268 136 V 195" fill="none" stroke="#1668b8" stroke-width="8"/>
<circle class="dot" cx="24" cy="0" r="7" fill="#ffffff" stroke="#1668b8" stroke-width="4"/>
<circle class="dot" cx="268" cy="168" r="7" fill="#ffffff" stroke="#1668b8" stroke-width="4"/>
<rect class="badge" x="14" y="17" width="20" height="20" rx="4" fill="#1668b8"/>
<text class="code" x="24" y="31" font-size="12" font-weight="bold" text-anchor="middle" fill="#ffffff">R</text>
<rect class="badge" x="258" y="185" width="20" height="20" rx="4" fill="#1668b8"/>
<text class="code" x="268" y="199" font-size="12" font-weight="bold" text-anchor="middle" fill="#ffffff">R</text>
<rect class="panel" x="-60" y="324" width="502" height="312" rx="0" fill="#eef1f5"/>
<rect class="badge" x="-7" y="360" width="20" height="20" rx="4" fill="#d7263d"/>
<text class="code" x="3" y="374" font-size="12" font-weight="bold" text-anchor="middle" fill="#ffffff">X</text>
<text class="key" x="28" y="366" font-size="13" font-weight="bold" text-anchor="start" fill="#16233b">Cyflym</text>
<text class="key" x="28" y="382" font-size="13" font-weight="normal" text-anchor="start" fill="#4b566b">Express</text>
<rect class="badge" x="-7" y="404" width="20" height="20" rx="4" fill="#1668b8"/>
<text class="code" x="3" y="418" font-size="12" font-weight="bold" text-anchor="middle" fill="#ffffff">R</text>
<text class="key" x="28" y="410" font-size="13" font-weight="bold" text-anchor="start" fill="#16233b">Cangen</text>
<text class="key" x="28" y="426" font-size="13" font-weight="normal" text-anchor="start" fill="#4b566b">Branch</text>
<rect class="badge" x="-7" y="448" width="20" height="20" rx="4" fill="#1a8a4a"/>
<text class="code" x="3" y="462" font-size="12" font-weight="bold" text-anchor="middle" fill="#ffffff">L</text>
<text class="key" x="28" y="454" font-size="13" font-weight="bold" text-anchor="start" fill="#16233b">Lleol</text>
<text class="key" x="28" y="470" font-size="13" font-weight="normal" text-anchor="start" fill="#4b566b">Local</text>
<path class="sample" d="M 3 486 V 518" fill="none" stroke="#4b566b" stroke-width="8"/>
<circle class="sample" cx="3" cy="502" r="7" fill="#ffffff" stroke="#4b566b" stroke-width="4"/>
<text class="key" x="28" y="506" font-size="13" font-weight="bold" text-anchor="start" fill="#16233b">Train stops</text>
<path class="sample" d="M 3 530 V 562" fill="none" stroke="#4b566b" stroke-width="8"/>
<text class="key" x="28" y="550" font-size="13" font-weight="bold" text-anchor="start" fill="#16233b">Train doesn&#39;t stop</text>
<rect class="halo" x="-12" y="575" width="30" height="30" rx="15" fill="#ffd45c"/>
<path class="sample" d="M 3 574 V 606" fill="none" stroke="#4b566b" stroke-width="8"/>
<circle class="sample" cx="3" cy="590" r="7" fill="#ffffff" stroke="#4b566b" stroke-width="4"/>
<text class="key" x="28" y="594" font-size="13" font-weight="bold" text-anchor="start" fill="#16233b">Change here</text>
</svg>
