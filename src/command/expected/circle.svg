<svg xmlns="http://www.w3.org/2000/svg" width="432" height="560" viewBox="-60 -124 432 560" font-family="&#39;Liberation Sans&#39;, Arial, Helvetica, sans-serif">
<title>Bryn / Hill</title>
<rect class="paper" x="-60" y="-124" width="432" height="560" rx="0" fill="#ffffff"/>
<rect class="header" x="-60" y="-124" width="432" height="124" rx="0" fill="#16233b"/>
<text class="origin" x="-12" y="-69" font-size="34" font-weight="bold" text-anchor="start" fill="#ffffff">Bryn</text>
<text class="origin" x="-12" y="-34" font-size="26" font-weight="normal" text-anchor="start" fill="#ffffff">Hill</text>
<text class="title" x="324" y="-56" font-size="18" font-weight="bold" text-anchor="end" fill="#ffd45c">Trains from here</text>
<rect class="rule" x="0" y="83" width="32" height="2" rx="0" fill="#d3d8e0"/>
<text class="station" x="40" y="80" font-size="16" font-weight="bold" text-anchor="start" fill="#16233b">Cwm</text>
<text class="station" x="40" y="98" font-size="14" font-weight="normal" text-anchor="start" fill="#4b566b">Valley</text>
<rect class="rule" x="0" y="135" width="32" height="2" rx="0" fill="#d3d8e0"/>
<text class="station" x="40" y="132" font-size="16" font-weight="bold" text-anchor="start" fill="#16233b">Dôl</text>
<text class="station" x="40" y="150" font-size="14" font-weight="normal" text-anchor="start" fill="#4b566b">Meadow</text>
<rect class="rule" x="0" y="187" width="32" height="2" rx="0" fill="#d3d8e0"/>
<text class="station" x="40" y="184" font-size="16" font-weight="bold" text-anchor="start" fill="#16233b">Aber</text>
<text class="station" x="40" y="202" font-size="14" font-weight="normal" text-anchor="start" fill="#4b566b">Rivermouth</text>
<rect class="rule" x="186" y="83" width="32" height="2" rx="0" fill="#d3d8e0"/>
<text class="station" x="226" y="80" font-size="16" font-weight="bold" text-anchor="start" fill="#16233b">Aber</text>
<text class="station" x="226" y="98" font-size="14" font-weight="normal" text-anchor="start" fill="#4b566b">Rivermouth</text>
<rect class="rule" x="186" y="135" width="32" height="2" rx="0" fill="#d3d8e0"/>
<text class="station" x="226" y="132" font-size="16" font-weight="bold" text-anchor="start" fill="#16233b">Dôl</text>
<text class="station" x="226" y="150" font-size="14" font-weight="normal" text-anchor="start" fill="#4b566b">Meadow</text>
<rect class="rule" x="186" y="187" width="32" height="2" rx="0" fill="#d3d8e0"/>
<text class="station" x="226" y="184" font-size="16" font-weight="bold" text-anchor="start" fill="#16233b">Cwm</text>
<text class="station" x="226" y="202" font-size="14" font-weight="normal" text-anchor="start" fill="#4b566b">Valley</text>
<path class="edge" d="M 0 0 V 215" fill="none" stroke="#4b566b" stroke-width="10"/>
<path class="lane" d="M 0 0 V 215" fill="none" stroke="#ffd400" stroke-width="8"/>
<rect class="edge" x="-10" y="-10" width="20" height="20" rx="10" fill="#4b566b"/>
<circle class="dot" cx="0" cy="0" r="7" fill="#ffffff" stroke="#ffd400" stroke-width="4"/>
<rect class="edge" x="-10" y="74" width="20" height="20" rx="10" fill="#4b566b"/>
<circle class="dot" cx="0" cy="84" r="7" fill="#ffffff" stroke="#ffd400" stroke-width="4"/>
<rect class="edge" x="-10" y="126" width="20" height="20" rx="10" fill="#4b566b"/>
<circle class="dot" cx="0" cy="136" r="7" fill="#ffffff" stroke="#ffd400" stroke-width="4"/>
<rect class="edge" x="-10" y="178" width="20" height="20" rx="10" fill="#4b566b"/>
<circle class="dot" cx="0" cy="188" r="7" fill="#ffffff" stroke="#ffd400" stroke-width="4"/>
<rect class="edge" x="-11" y="16" width="22" height="22" rx="5" fill="#4b566b"/>
<rect class="badge" x="-10" y="17" width="20" height="20" rx="4" fill="#ffd400"/>
<text class="code" x="0" y="31" font-size="12" font-weight="bold" text-anchor="middle" fill="#16233b">O</text>
<rect class="edge" x="-11" y="204" width="22" height="22" rx="5" fill="#4b566b"/>
<rect class="badge" x="-10" y="205" width="20" height="20" rx="4" fill="#ffd400"/>
<text class="code" x="0" y="219" font-size="12" font-weight="bold" text-anchor="middle" fill="#16233b">O</text>
<path class="edge" d="M 186 0 V 215" fill="none" stroke="#4b566b" stroke-width="10"/>
<path class="lane" d="M 186 0 V 215" fill="none" stroke="#ffd400" stroke-width="8"/>
<rect class="edge" x="176" y="-10" width="20" height="20" rx="10" fill="#4b566b"/>
<circle class="dot" cx="186" cy="0" r="7" fill="#ffffff" stroke="#ffd400" stroke-width="4"/>
<rect class="edge" x="176" y="74" width="20" height="20" rx="10" fill="#4b566b"/>
<circle class="dot" cx="186" cy="84" r="7" fill="#ffffff" stroke="#ffd400" stroke-width="4"/>
<rect class="edge" x="176" y="126" width="20" height="20" rx="10" fill="#4b566b"/>
<circle class="dot" cx="186" cy="136" r="7" fill="#ffffff" stroke="#ffd400" stroke-width="4"/>
<rect class="edge" x="176" y="178" width="20" height="20" rx="10" fill="#4b566b"/>
<circle class="dot" cx="186" cy="188" r="7" fill="#ffffff" stroke="#ffd400" stroke-width="4"/>
<rect class="edge" x="175" y="16" width="22" height="22" rx="5" fill="#4b566b"/>
<rect class="badge" x="176" y="17" width="20" height="20" rx="4" fill="#ffd400"/>
<text class="code" x="186" y="31" font-size="12" font-weight="bold" text-anchor="middle" fill="#16233b">O</text>
<rect class="edge" x="175" y="204" width="22" height="22" rx="5" fill="#4b566b"/>
<rect class="badge" x="176" y="205" width="20" height="20" rx="4" fill="#ffd400"/>
<text class="code" x="186" y="219" font-size="12" font-weight="bold" text-anchor="middle" fill="#16233b">O</text>
<rect class="panel" x="-60" y="256" width="432" height="180" rx="0" fill="#eef1f5"/>
<rect class="edge" x="-8" y="291" width="22" height="22" rx="5" fill="#4b566b"/>
<rect class="badge" x="-7" y="292" width="20" height="20" rx="4" fill="#ffd400"/>
<text class="code" x="3" y="306" font-size="12" font-weight="bold" text-anchor="middle" fill="#16233b">O</text>
<text class="key" x="28" y="298" font-size="13" font-weight="bold" text-anchor="start" fill="#16233b">Cylch</text>
<text class="key" x="28" y="314" font-size="13" font-weight="normal" text-anchor="start" fill="#4b566b">Circle</text>
<path class="sample" d="M 3 330 V 362" fill="none" stroke="#4b566b" stroke-width="8"/>
<circle class="sample" cx="3" cy="346" r="7" fill="#ffffff" stroke="#4b566b" stroke-width="4"/>
<text class="key" x="28" y="350" font-size="13" font-weight="bold" text-anchor="start" fill="#16233b">Train stops</text>
<path class="sample" d="M 3 374 V 406" fill="none" stroke="#4b566b" stroke-width="8"/>
<text class="key" x="28" y="394" font-size="13" font-weight="bold" text-anchor="start" fill="#16233b">Train doesn&#39;t stop</text>
</svg>
