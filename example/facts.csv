employee,date,fact,value,note
Ann,2026-01-01,salary,180000,
Ann,2026-01-01,share,6%,
Ann,2026-03-20,bonus,10000,sales award
Ben,2026-01-19,salary,48000,hired
