site,hours,nesting,tide
Cedar Swamp,always,no,
Heron Marsh,always,no,
Warbler Woods,sunrise-dusk,no,
Airport Fields,always,no,
Mill Pond,07:00-19:00,no,
Sewage Works,08:00-12:00; 13:00-15:30,no,
Gull Flats,always,no,low
Lighthouse Point,09:00-17:00,no,
Plover Spit,always,Apr 1 to Aug 31,high
Town Park,06:00-22:00,no,
