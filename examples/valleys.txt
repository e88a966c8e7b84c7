# An invented railway, with its names in Welsh and English.

phrase title Trenau o'r fan hyn | Trains from here
phrase no-trains Dim trenau o'r fan hyn | No trains leave from here
phrase stops Mae'r trên yn galw | Train stops
phrase passes Nid yw'r trên yn galw | Train doesn't stop
phrase change-here Newidiwch yma | Change here
phrase change-at Newid: {station} | Change at {station}
phrase no-direct Dim trên uniongyrchol | No direct train
phrase direct Trên uniongyrchol | Direct train
phrase other-stations Gorsafoedd eraill | Other stations

station PGW Porth Gwyn | Whitehaven Quay
station TMW Traeth Mawr | Great Sands
station YDO Y Dociau | The Docks
station CAN Abermôr Canolog | Seamouth Central
station HYF Heol y Frenhines | Queen Street
station PRI Y Brifysgol | University
station PAR Parc y Ceirw | Deer Park
station PON Pontarian | Silverbridge
station MEL Melin Wen | Whitemill
station FFY Ffynnon Oer | Coldwell
station CYF Cyffordd y Dyffryn | Vale Junction
station COE Coed Du | Blackwood
station RHA Rhaeadr Fach | Little Falls
station BLA Blaen-y-cwm | Valley Head
station CAS Castell Coch | Red Castle
station LLY Llyn Glas | Blue Lake
station CHW Y Chwarel | Slate Quarry
station FFA Ffair Newydd | Newmarket
station PBU Parc Busnes | Business Park
station MAE Maes Awyr | Airport
station EGL Eglwys Wen | Whitchurch

track PGW TMW YDO CAN HYF PRI PAR PON MEL FFY CYF COE RHA BLA
track CYF CAS LLY CHW
track PON FFA PBU MAE
track FFA EGL

service X Cyflym y Cymoedd | Valleys Express
  stops CAN PON CYF BLA

service A Gwennol y Maes Awyr | Airport Shuttle
  stops CAN HYF PON MAE

service C Lein y Llyn | Lake Line
  stops PGW TMW YDO CAN HYF PRI PON CYF CAS LLY CHW

service D Lein y Ddinas | City Line
  stops YDO CAN HYF PRI PAR PON FFA EGL

service L Trên Lleol y Cwm | Valley Local
  stops PON MEL FFY CYF COE RHA BLA

service P Cyswllt y Parc | Park Link
  stops FFA PBU MAE
