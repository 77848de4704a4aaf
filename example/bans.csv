period,aircraft,runway,track
,widebody,04,
,widebody,22,
