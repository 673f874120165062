id,x,y
river-1,512000,1430000
river-2,512012,1430005
river-3,512006,1430018
river-4,512020,1430016
river-5,512045,1430020
hill-1,512400,1430300
hill-2,512410,1430304
hill-3,512404,1430315
hill-4,512415.5,1430312
ford,512210,1430140
ridge,513050.25,1431200
