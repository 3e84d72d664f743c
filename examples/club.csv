name,address,latitude,longitude,seats,languages,diets,pets,pet_allergies,met_last_time
Ana & Luis,12 Mill Lane,52.0921,5.1187,6,Spanish; English,,cat,,Mei & Jun
Mei & Jun,3 Canal Walk,52.0874,5.1242,6,Mandarin; English,no shellfish,,,
Priya & Dev,48 Linden Road,52.1012,5.1301,8,Hindi; English,vegetarian,,dogs,Tom & Sam
Tom & Sam,7 Station Square,52.0893,5.1098,6,English,,dog,,
Amira & Karim,21 Orchard Street,52.1065,5.1123,8,Arabic; French; English,halal,,,
Zoë & Luc,5 Chapel Row,52.0812,5.1335,6,French; English,,,cats,Amira & Karim
Olga & Ivan,90 Park Avenue,52.0958,5.1419,6,Ukrainian; English,,,,
Kofi & Abena,16 Weaver's Yard,52.0779,5.1156,8,English; French,peanut allergy,,,Olga & Ivan
Inés & Marta,2 Bridge End,52.0936,5.1012,6,Spanish; French,gluten-free,,,
Hana & Kenji,33 Garden Close,52.1034,5.0987,6,Japanese; English,,rabbit,,
Noor & Jo,61 Market Street,52.0905,5.1221,10,English; Spanish,vegan,,,Ana & Luis
Lars & Ebba,9 Windmill Way,52.0841,5.1048,6,Swedish; English; French,,2 dogs,,
Paulo & Bia,27 Harbor View,52.0987,5.1204,6,Portuguese; Spanish; English,,,,Inés & Marta
