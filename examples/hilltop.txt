# The carriers on a made-up VHF and UHF hilltop site.
# kHz   guard name
146940  25    amateur repeater
148150  25    civil air patrol
151325  25    forestry
152480  50    paging
153890  25    fire
155340  25    ambulance
156800  75    marine distress
158730  25    police
160950  25    railway
162550  50    weather
163250  25    hospital paging
4625    10    HF link
310000  100   telemetry
453550  25    transit
462675  25    business
467900  25    business
618000  150   studio link
770500  100   public safety
