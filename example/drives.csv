from,to,minutes
Cedar Swamp,Heron Marsh,25
Cedar Swamp,Warbler Woods,15
Heron Marsh,Warbler Woods,20
Heron Marsh,Mill Pond,15
Heron Marsh,Gull Flats,30
Warbler Woods,Airport Fields,20
Warbler Woods,Town Park,25
Airport Fields,Mill Pond,15
Airport Fields,Sewage Works,20
Mill Pond,Sewage Works,10
Mill Pond,Town Park,20
Sewage Works,Gull Flats,25
Gull Flats,Plover Spit,10
Plover Spit,Lighthouse Point,10
Gull Flats,Lighthouse Point,35
