taxon,group,0,8,16,24,32,40,48,56,64,72,80,88,96,104,112,120,128,136,144,152,160,168,176,184,192,200,208,216,224,232,240,248,256,264,272,280,288,296,304,312,320,328,336,344,352,360,368,376,384,392,400,408,416,424,432,440,448,456,464,472,480,488,496,504,512,520,528
Betula,Trees,42,35,59,41,70,62,51,56,55,61,41,57,33,72,72,82,64,79,47,60,67,50,62,57,31,47,38,46,33,46,30,35,20,44,28,36,34,34,51,33,49,59,54,46,61,62,50,105,77,103,129,131,279,198,283,205,84,56,70,69,145,217,225,269,187,164,106
Pinus,Trees,95,50,36,9,10,10,9,15,7,14,7,13,14,16,12,16,13,17,16,13,16,8,11,20,9,18,16,16,12,10,13,25,16,16,28,30,34,30,33,27,58,81,102,120,123,117,95,79,89,66,58,78,67,44,30,43,35,25,47,38,65,61,73,43,33,39,23
Ulmus,Trees,5,6,4,3,5,3,1,6,7,3,5,14,11,6,10,9,6,8,11,5,7,18,12,14,4,9,8,13,10,10,12,64,61,66,76,82,70,78,81,77,68,75,63,36,24,48,31,24,20,16,9,0,0,0,0,0,0,0,0,0,0,0,0,0,0,0,0
Quercus,Trees,42,60,56,39,67,33,43,62,45,69,36,66,79,61,72,86,77,95,127,115,127,157,116,168,98,136,107,139,113,129,145,127,135,133,108,131,118,134,113,112,112,98,92,94,82,54,36,25,23,10,1,0,0,0,0,0,0,0,0,0,0,0,0,0,0,0,0
Tilia,Trees,0,0,1,0,0,1,2,2,0,1,1,0,4,3,0,0,1,6,7,6,8,7,12,5,10,6,9,9,8,11,17,18,8,12,18,13,20,14,16,9,2,2,0,0,0,0,0,0,0,0,0,0,0,0,0,0,0,0,0,0,0,0,0,0,0,0,0
Alnus glutinosa,Trees,28,31,46,41,49,42,44,52,53,67,57,78,64,70,63,99,91,100,137,125,126,146,120,133,129,144,164,171,200,173,132,145,149,157,154,154,131,136,141,142,56,11,11,5,0,0,0,0,0,0,0,0,0,0,0,0,0,0,0,0,0,0,0,0,0,0,0
Fraxinus excelsior,Trees,4,6,8,9,3,3,8,3,7,7,4,8,0,5,4,16,6,6,6,7,16,9,5,13,16,10,10,13,13,13,13,13,4,0,3,5,0,0,0,0,0,0,0,0,0,0,0,0,0,0,0,0,0,0,0,0,0,0,0,0,0,0,0,0,0,0,0
Fagus sylvatica,Trees,11,6,12,11,11,8,11,12,9,7,7,11,12,8,6,1,2,4,1,2,0,0,0,0,0,0,0,0,0,0,0,0,0,0,0,0,0,0,0,0,0,0,0,0,0,0,0,0,0,0,0,0,0,0,0,0,0,0,0,0,0,0,0,0,0,0,0
Corylus avellana,Shrubs,36,29,38,46,30,33,34,38,29,33,42,53,54,63,60,55,87,94,75,127,109,91,110,106,148,96,86,131,129,117,158,120,155,117,147,132,148,92,102,92,162,171,222,186,199,251,240,255,227,254,240,143,18,11,0,0,0,0,0,0,0,0,0,0,0,0,0
Salix,Shrubs,2,3,3,3,2,1,6,4,2,1,2,1,2,5,2,3,5,3,3,6,3,3,1,2,6,3,1,2,5,5,2,3,5,3,0,1,1,4,2,2,2,4,1,2,4,6,11,14,9,14,19,35,29,28,24,27,40,36,19,34,26,18,32,18,33,37,31
Juniperus,Shrubs,0,0,0,0,0,0,0,0,0,0,0,0,0,0,0,0,0,0,0,0,0,0,0,0,0,0,0,0,0,0,0,0,0,0,0,0,0,0,0,0,0,0,0,0,0,0,0,0,0,0,0,7,12,6,27,81,31,12,22,17,13,37,33,29,50,99,93
Calluna vulgaris,Shrubs,38,36,35,40,50,27,47,34,47,24,34,33,32,37,30,11,20,11,14,4,8,7,4,6,4,8,2,3,4,3,1,0,0,2,1,3,0,2,0,1,1,2,1,1,1,4,1,2,1,1,0,4,1,2,0,2,1,2,1,0,0,0,1,1,0,1,0
Poaceae,Herbs,205,169,186,258,214,178,232,174,179,223,181,181,191,167,181,154,136,112,52,26,53,31,33,29,26,19,28,27,38,22,24,13,6,11,7,9,14,12,7,21,5,16,8,11,6,10,20,18,13,19,19,35,53,67,66,91,181,207,186,179,143,83,89,85,93,121,153
Cyperaceae,Herbs,23,21,23,18,20,23,18,19,15,16,19,19,17,10,19,16,18,11,11,10,9,12,6,12,5,11,13,7,11,10,6,11,8,10,6,10,4,2,5,5,1,5,1,2,5,7,4,7,11,5,10,16,14,21,15,47,97,97,120,87,85,62,50,37,50,51,80
Artemisia,Herbs,2,2,3,2,4,6,1,3,4,2,5,1,3,2,0,3,2,2,1,0,0,0,0,2,0,0,0,2,0,0,0,0,0,0,0,0,0,0,0,0,0,0,0,0,0,0,0,0,0,0,0,0,5,5,11,10,93,69,87,87,51,10,8,19,24,26,26
Rumex acetosa-type,Herbs,12,9,12,11,14,11,16,7,10,8,11,8,16,12,11,8,6,13,3,1,1,0,1,1,0,0,1,0,1,0,0,0,0,0,0,0,0,0,0,0,0,0,0,0,0,0,0,0,0,0,0,0,2,6,3,10,9,12,12,9,2,6,7,4,12,16,13
Plantago lanceolata,Herbs,17,21,26,19,20,21,18,19,16,9,12,19,18,18,18,19,5,8,4,2,1,0,4,7,1,7,3,2,5,1,2,0,0,0,0,0,0,0,0,0,0,0,0,0,0,0,0,0,0,0,0,0,0,0,0,0,0,0,0,0,0,0,0,0,0,0,0
Cerealia-type,Herbs,15,7,12,15,19,15,20,20,12,14,5,13,10,10,6,9,2,2,3,0,3,5,0,1,2,3,0,0,2,2,1,0,0,0,0,0,0,0,0,0,0,0,0,0,0,0,0,0,0,0,0,0,0,0,0,0,0,0,0,0,0,0,0,0,0,0,0
Thalictrum,Herbs,0,0,0,0,0,0,0,0,0,0,0,0,0,0,0,0,0,0,0,0,0,0,0,0,0,0,0,0,0,0,0,0,0,0,0,0,0,0,0,0,0,0,0,0,0,0,0,0,0,0,0,0,0,1,1,3,7,12,10,9,6,4,2,6,5,2,8
Filicales,Spores,22,13,27,36,28,28,31,28,16,27,32,27,28,36,28,30,34,43,35,38,32,27,28,34,40,33,29,37,38,32,15,43,32,21,25,16,32,21,27,24,27,31,26,26,30,40,50,37,50,44,58,58,62,56,38,30,25,15,7,14,18,10,19,3,9,16,12
Sphagnum,Spores,15,16,14,19,14,17,14,11,12,16,10,13,12,17,12,13,8,5,8,3,4,7,6,0,3,1,1,1,3,2,1,2,2,0,2,0,1,4,0,4,0,1,1,0,1,0,0,0,2,2,0,0,1,1,1,0,0,1,1,1,0,0,1,1,2,1,1
Myriophyllum,Aquatics,2,3,4,1,0,1,3,2,0,2,4,2,3,4,4,1,3,2,3,3,4,3,0,4,0,1,2,4,3,0,4,3,5,3,4,4,2,0,1,5,3,4,3,4,3,1,5,11,9,14,26,27,55,85,86,54,35,2,8,10,12,39,44,38,42,47,18
Nymphaea alba,Aquatics,3,0,3,1,2,0,5,4,3,5,5,3,3,1,2,6,5,6,3,9,4,3,3,3,9,3,7,7,4,7,9,4,9,12,7,7,12,8,11,7,11,13,17,16,12,5,6,10,5,4,10,7,1,1,0,0,0,0,0,0,0,0,0,0,0,0,0
