site,date,time,minutes,species
Plover Spit,2019-05-16,10:30,30,Piping Plover; Least Tern; American Oystercatcher; Common Tern
Plover Spit,2019-05-21,08:00,45,Piping Plover; Least Tern; American Oystercatcher; Common Tern; Willet
Heron Marsh,2022-05-07,06:10,60,Red-winged Blackbird; Marsh Wren; Great Blue Heron; Swamp Sparrow; Common Yellowthroat; Mallard
Lighthouse Point,2022-05-12,10:00,20,Common Eider; Herring Gull; Common Tern; Purple Sandpiper
Town Park,2022-05-12,17:00,30,American Robin; Mallard; Baltimore Oriole
Airport Fields,2022-05-16,10:00,45,Bobolink; Savannah Sparrow; American Kestrel; Killdeer; Red-winged Blackbird
Warbler Woods,2022-05-19,06:40,45,Ovenbird; Wood Thrush; Scarlet Tanager; American Redstart; Northern Parula; Blackburnian Warbler; Red-eyed Vireo; American Robin; Blue Jay; Pileated Woodpecker
Cedar Swamp,2022-05-20,04:00,15,Barred Owl; Eastern Screech-Owl; Great Horned Owl
Lighthouse Point,2022-05-20,16:00,60,Northern Gannet; Common Loon; Herring Gull; Common Tern
Sewage Works,2022-05-21,10:15,20,Solitary Sandpiper; Spotted Sandpiper; Bank Swallow; Mallard; Ruddy Duck
Heron Marsh,2023-05-11,18:40,45,Red-winged Blackbird; Marsh Wren; Great Blue Heron; Swamp Sparrow; Common Yellowthroat; Green Heron
Mill Pond,2023-05-21,17:30,30,Mallard; Wood Duck; Belted Kingfisher; Baltimore Oriole; Barn Swallow; American Robin
Warbler Woods,2023-05-23,07:00,45,Ovenbird; Wood Thrush; Scarlet Tanager; American Redstart; Northern Parula; American Robin; Blue Jay; Canada Warbler; Pileated Woodpecker
Mill Pond,2023-05-23,09:30,60,Mallard; Wood Duck; Belted Kingfisher; Baltimore Oriole; Barn Swallow; Osprey
Gull Flats,2023-05-25,12:30,30,Dunlin; Black-bellied Plover; Least Sandpiper; Short-billed Dowitcher; Willet; Herring Gull; Osprey
Sewage Works,2024-05-05,11:00,20,Spotted Sandpiper; Mallard
Gull Flats,2024-05-05,14:30,30,Dunlin; Black-bellied Plover; Least Sandpiper; Herring Gull; Snowy Egret
Gull Flats,2024-05-06,16:00,30,Dunlin; Black-bellied Plover; Least Sandpiper; Short-billed Dowitcher; Herring Gull; Osprey
Gull Flats,2024-05-07,09:00,30,Black-bellied Plover; Least Sandpiper; Short-billed Dowitcher; Willet; Herring Gull; Osprey
Cedar Swamp,2024-05-08,03:30,20,Eastern Whip-poor-will
Warbler Woods,2024-05-12,07:30,45,Ovenbird; Wood Thrush; Scarlet Tanager; Northern Parula; Blackburnian Warbler; Red-eyed Vireo; American Robin; Blue Jay
Heron Marsh,2024-05-14,19:30,30,Red-winged Blackbird; Marsh Wren; Great Blue Heron; Mallard
Warbler Woods,2024-05-20,08:15,30,Wood Thrush; Scarlet Tanager; American Redstart; Northern Parula; Red-eyed Vireo; Pileated Woodpecker
Sewage Works,2024-05-21,11:20,30,Spotted Sandpiper; Least Sandpiper; Killdeer; Bank Swallow; Mallard; Ruddy Duck
Town Park,2024-05-23,12:00,30,American Robin; Blue Jay; Mallard; Baltimore Oriole
Airport Fields,2024-05-24,09:15,20,Eastern Meadowlark; Savannah Sparrow; Killdeer
Cedar Swamp,2025-05-05,22:30,30,Barred Owl; Eastern Whip-poor-will
Heron Marsh,2025-05-08,04:00,30,Virginia Rail; Sora; Least Bittern
Town Park,2025-05-09,08:00,20,American Robin
Airport Fields,2025-05-11,07:45,30,Bobolink; Eastern Meadowlark; Savannah Sparrow; American Kestrel; Killdeer; Red-winged Blackbird
Heron Marsh,2025-05-15,05:20,30,Red-winged Blackbird; Marsh Wren; Swamp Sparrow; Common Yellowthroat; Mallard
Warbler Woods,2025-05-15,05:50,45,Wood Thrush; Scarlet Tanager; American Redstart; Northern Parula; Red-eyed Vireo; American Robin; Blue Jay
Airport Fields,2025-05-15,08:30,30,Bobolink; Eastern Meadowlark; Savannah Sparrow; American Kestrel; Killdeer; Barn Swallow
Gull Flats,2025-05-26,13:40,20,Dunlin; Black-bellied Plover; Least Sandpiper; Willet; Herring Gull; Snowy Egret; Red Knot
Mill Pond,2026-05-08,11:00,45,Mallard; Wood Duck; Baltimore Oriole; Barn Swallow; Osprey; American Robin; Green Heron
Heron Marsh,2026-05-10,03:40,20,Marsh Wren
Sewage Works,2026-05-10,13:30,30,Solitary Sandpiper; Spotted Sandpiper; Least Sandpiper
Lighthouse Point,2026-05-10,15:30,30,Common Eider; Common Loon; Herring Gull; Purple Sandpiper
Warbler Woods,2026-05-14,06:15,30,Ovenbird; Wood Thrush; American Redstart; Northern Parula; Red-eyed Vireo
Mill Pond,2026-05-17,16:30,30,Mallard
Cedar Swamp,2026-05-22,02:45,20,Barred Owl; Eastern Whip-poor-will; Great Horned Owl
Heron Marsh,2026-05-22,04:15,30,Virginia Rail; Sora
Heron Marsh,2026-05-25,19:45,45,Red-winged Blackbird; Marsh Wren; Great Blue Heron; Swamp Sparrow; Common Yellowthroat; American Bittern; Virginia Rail; Mallard
Lighthouse Point,2026-05-26,14:45,30,Common Loon; Herring Gull
