<svg xmlns="http://www.w3.org/2000/svg" width="502" height="886" viewBox="-60 -124 502 886" font-family="&#39;Liberation Sans&#39;, Arial, Helvetica, sans-serif">
<title>Aber / Rivermouth</title>
<rect class="paper" x="-60" y="-124" width="502" height="886" rx="0" fill="#ffffff"/>
<rect class="header" x="-60" y="-124" width="502" height="124" rx="0" fill="#16233b"/>
<text class="origin" x="-12" y="-69" font-size="34" font-weight="bold" text-anchor="start" fill="#ffffff">Aber</text>
<text class="origin" x="-12" y="-34" font-size="26" font-weight="normal" text-anchor="start" fill="#ffffff">Rivermouth</text>
<text class="title" x="394" y="-56" font-size="18" font-weight="bold" text-anchor="end" fill="#ffd45c">Trains from here</text>
<rect class="rule" x="0" y="83" width="32" height="2" rx="0" fill="#d3d8e0"/>
<text class="station" x="40" y="80" font-size="16" font-weight="bold" text-anchor="start" fill="#16233b">Bryn</text>
<text class="station" x="40" y="98" font-size="14" font-weight="normal" text-anchor="start" fill="#4b566b">Hill</text>
<rect class="halo" x="-15" y="69" width="30" height="30" rx="15" fill="#ffd45c"/>
<path class="lane" d="M 0 0 V 111" fill="none" stroke="#d7263d" stroke-width="8"/>
<circle class="dot" cx="0" cy="0" r="7" fill="#ffffff" stroke="#d7263d" stroke-width="4"/>
<circle class="dot" cx="0" cy="84" r="7" fill="#ffffff" stroke="#d7263d" stroke-width="4"/>
<rect class="badge" x="-10" y="17" width="20" height="20" rx="4" fill="#d7263d"/>
<text class="code" x="0" y="31" font-size="12" font-weight="bold" text-anchor="middle" fill="#ffffff">K</text>
<rect class="badge" x="-10" y="101" width="20" height="20" rx="4" fill="#d7263d"/>
<text class="code" x="0" y="115" font-size="12" font-weight="bold" text-anchor="middle" fill="#ffffff">K</text>
<rect class="divider" x="-12" y="152" width="406" height="2" rx="0" fill="#d3d8e0"/>
<text class="heading" x="-12" y="197" font-size="20" font-weight="bold" text-anchor="start" fill="#16233b">Other stations</text>
<text class="station" x="-12" y="246" font-size="16" font-weight="normal" text-anchor="start" fill="#4b566b">Cwm</text>
<text class="station" x="-12" y="264" font-size="14" font-weight="normal" text-anchor="start" fill="#4b566b">Valley</text>
<rect class="badge" x="-12" y="276" width="20" height="20" rx="4" fill="#d7263d"/>
<text class="code" x="-2" y="290" font-size="12" font-weight="bold" text-anchor="middle" fill="#ffffff">K</text>
<path class="arrow" d="M 12 286 h 11 m -4 -4 l 4 4 l -4 4" fill="none" stroke="#16233b" stroke-width="2"/>
<rect class="badge" x="28" y="276" width="20" height="20" rx="4" fill="#1668b8"/>
<text class="code" x="38" y="290" font-size="12" font-weight="bold" text-anchor="middle" fill="#ffffff">L</text>
<text class="note" x="56" y="283" font-size="12" font-weight="bold" text-anchor="start" fill="#16233b">Change at Bryn</text>
<text class="note" x="56" y="297" font-size="12" font-weight="normal" text-anchor="start" fill="#4b566b">Hill</text>
<text class="station" x="-12" y="334" font-size="16" font-weight="normal" text-anchor="start" fill="#4b566b">Dôl</text>
<text class="station" x="-12" y="352" font-size="14" font-weight="normal" text-anchor="start" fill="#4b566b">Meadow</text>
<rect class="badge" x="-12" y="364" width="20" height="20" rx="4" fill="#d7263d"/>
<text class="code" x="-2" y="378" font-size="12" font-weight="bold" text-anchor="middle" fill="#ffffff">K</text>
<path class="arrow" d="M 12 374 h 11 m -4 -4 l 4 4 l -4 4" fill="none" stroke="#16233b" stroke-width="2"/>
<rect class="badge" x="28" y="364" width="20" height="20" rx="4" fill="#1668b8"/>
<text class="code" x="38" y="378" font-size="12" font-weight="bold" text-anchor="middle" fill="#ffffff">L</text>
<path class="arrow" d="M 52 374 h 11 m -4 -4 l 4 4 l -4 4" fill="none" stroke="#16233b" stroke-width="2"/>
<rect class="badge" x="68" y="364" width="20" height="20" rx="4" fill="#1a8a4a"/>
<text class="code" x="78" y="378" font-size="12" font-weight="bold" text-anchor="middle" fill="#ffffff">M</text>
<text class="note" x="96" y="371" font-size="12" font-weight="bold" text-anchor="start" fill="#16233b">Change at Bryn</text>
<text class="note" x="96" y="385" font-size="12" font-weight="normal" text-anchor="start" fill="#4b566b">Hill</text>
<text class="note" x="96" y="403" font-size="12" font-weight="bold" text-anchor="start" fill="#16233b">Change at Cwm</text>
<text class="note" x="96" y="417" font-size="12" font-weight="normal" text-anchor="start" fill="#4b566b">Valley</text>
<rect class="panel" x="-60" y="450" width="502" height="312" rx="0" fill="#eef1f5"/>
<rect class="badge" x="-7" y="486" width="20" height="20" rx="4" fill="#d7263d"/>
<text class="code" x="3" y="500" font-size="12" font-weight="bold" text-anchor="middle" fill="#ffffff">K</text>
<text class="key" x="28" y="492" font-size="13" font-weight="bold" text-anchor="start" fill="#16233b">Un</text>
<text class="key" x="28" y="508" font-size="13" font-weight="normal" text-anchor="start" fill="#4b566b">One</text>
<rect class="badge" x="-7" y="530" width="20" height="20" rx="4" fill="#1668b8"/>
<text class="code" x="3" y="544" font-size="12" font-weight="bold" text-anchor="middle" fill="#ffffff">L</text>
<text class="key" x="28" y="536" font-size="13" font-weight="bold" text-anchor="start" fill="#16233b">Dau</text>
<text class="key" x="28" y="552" font-size="13" font-weight="normal" text-anchor="start" fill="#4b566b">Two</text>
<rect class="badge" x="-7" y="574" width="20" height="20" rx="4" fill="#1a8a4a"/>
<text class="code" x="3" y="588" font-size="12" font-weight="bold" text-anchor="middle" fill="#ffffff">M</text>
<text class="key" x="28" y="580" font-size="13" font-weight="bold" text-anchor="start" fill="#16233b">Tri</text>
<text class="key" x="28" y="596" font-size="13" font-weight="normal" text-anchor="start" fill="#4b566b">Three</text>
<path class="sample" d="M 3 612 V 644" fill="none" stroke="#4b566b" stroke-width="8"/>
<circle class="sample" cx="3" cy="628" r="7" fill="#ffffff" stroke="#4b566b" stroke-width="4"/>
<text class="key" x="28" y="632" font-size="13" font-weight="bold" text-anchor="start" fill="#16233b">Train stops</text>
<path class="sample" d="M 3 656 V 688" fill="none" stroke="#4b566b" stroke-width="8"/>
<text class="key" x="28" y="676" font-size="13" font-weight="bold" text-anchor="start" fill="#16233b">Train doesn&#39;t stop</text>
<rect class="halo" x="-12" y="701" width="30" height="30" rx="15" fill="#ffd45c"/>
<path class="sample" d="M 3 700 V 732" fill="none" stroke="#4b566b" stroke-width="8"/>
<circle class="sample" cx="3" cy="716" r="7" fill="#ffffff" stroke="#4b566b" stroke-width="4"/>
<text class="key" x="28" y="720" font-size="13" font-weight="bold" text-anchor="start" fill="#16233b">Change here</text>
</svg>
