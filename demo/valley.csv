id,x,y,people
river-1,512000,1430000,6
river-2,512012,1430005,4
river-3,512006,1430018,5
river-4,512020,1430016,7
river-5,512045,1430020,3
hill-1,512400,1430300,5
hill-2,512410,1430304,2
hill-3,512404,1430315,8
hill-4,512415.5,1430312,4
ford,512210,1430140,6
ridge,513050.25,1431200,9
