<svg xmlns="http://www.w3.org/2000/svg" width="502" height="508" viewBox="-60 -124 502 508" font-family="&#39;Liberation Sans&#39;, Arial, Helvetica, sans-serif">
<title>Aber / Rivermouth</title>
<rect class="paper" x="-60" y="-124" width="502" height="508" rx="0" fill="#ffffff"/>
<rect class="header" x="-60" y="-124" width="502" height="124" rx="0" fill="#16233b"/>
<text class="origin" x="-12" y="-69" font-size="34" font-weight="bold" text-anchor="start" fill="#ffffff">Aber</text>
<text class="origin" x="-12" y="-34" font-size="26" font-weight="normal" text-anchor="start" fill="#ffffff">Rivermouth</text>
<text class="title" x="394" y="-56" font-size="18" font-weight="bold" text-anchor="end" fill="#ffd45c">Trains from here</text>
<rect class="rule" x="0" y="83" width="32" height="2" rx="0" fill="#d3d8e0"/>
<text class="station" x="40" y="80" font-size="16" font-weight="bold" text-anchor="start" fill="#16233b">Bryn</text>
<text class="station" x="40" y="98" font-size="14" font-weight="normal" text-anchor="start" fill="#4b566b">Hill</text>
<rect class="rule" x="0" y="135" width="32" height="2" rx="0" fill="#d3d8e0"/>
<text class="station" x="40" y="132" font-size="16" font-weight="bold" text-anchor="start" fill="#16233b">Cwm</text>
<text class="station" x="40" y="150" font-size="14" font-weight="normal" text-anchor="start" fill="#4b566b">Valley</text>
<path class="lane" d="M 0 0 V 163" fill="none" stroke="#d7263d" stroke-width="8"/>
<circle class="dot" cx="0" cy="0" r="7" fill="#ffffff" stroke="#d7263d" stroke-width="4"/>
<circle class="dot" cx="0" cy="84" r="7" fill="#ffffff" stroke="#d7263d" stroke-width="4"/>
<circle class="dot" cx="0" cy="136" r="7" fill="#ffffff" stroke="#d7263d" stroke-width="4"/>
<rect class="badge" x="-10" y="17" width="20" height="20" rx="4" fill="#d7263d"/>
<text class="code" x="0" y="31" font-size="12" font-weight="bold" text-anchor="middle" fill="#ffffff">L</text>
<rect class="badge" x="-10" y="153" width="20" height="20" rx="4" fill="#d7263d"/>
<text class="code" x="0" y="167" font-size="12" font-weight="bold" text-anchor="middle" fill="#ffffff">L</text>
<rect class="panel" x="-60" y="204" width="502" height="180" rx="0" fill="#eef1f5"/>
<rect class="badge" x="-7" y="240" width="20" height="20" rx="4" fill="#d7263d"/>
<text class="code" x="3" y="254" font-size="12" font-weight="bold" text-anchor="middle" fill="#ffffff">L</text>
<text class="key" x="28" y="246" font-size="13" font-weight="bold" text-anchor="start" fill="#16233b">Lleol</text>
<text class="key" x="28" y="262" font-size="13" font-weight="normal" text-anchor="start" fill="#4b566b">Local</text>
<path class="sample" d="M 3 278 V 310" fill="none" stroke="#4b566b" stroke-width="8"/>
<circle class="sample" cx="3" cy="294" r="7" fill="#ffffff" stroke="#4b566b" stroke-width="4"/>
<text class="key" x="28" y="298" font-size="13" font-weight="bold" text-anchor="start" fill="#16233b">Train stops</text>
<path class="sample" d="M 3 322 V 354" fill="none" stroke="#4b566b" stroke-width="8"/>
<text class="key" x="28" y="342" font-size="13" font-weight="bold" text-anchor="start" fill="#16233b">Train doesn&#39;t stop</text>
</svg>
