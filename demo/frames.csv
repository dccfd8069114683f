frame,recording,position,coarse,medium,fine
storm-3,storm,3,171,16,99
pole-2,pole,2,21,32,317
limb-0,limb,0,160,179,628
storm-1,storm,1,171,829,798
crater-4,crater,4,97,516,898
storm-0,storm,0,171,820,639
crater-1,crater,1,97,485,409
storm-2,storm,2,171,6,962
pole-1,pole,1,21,421,158
crater-0,crater,0,97,475,250
pole-0,pole,0,21,11,1014
