firm,seats,timeout_minutes
Abbott & Cole,2,30
"Birch, Dunn LLP",1,20
