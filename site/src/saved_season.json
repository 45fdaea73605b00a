{"edition":1,"moves":[
{"seat":"noor"},"finish_cut","keep_quiet","next_week",
{"seat":"kit"},"finish_cut",{"tell":[4,{"who":true,"what":true,"place":false,"why":false}]},"next_week",
{"seat":"dov"},"finish_cut",{"tell":[4,{"who":false,"what":true,"place":true,"why":false}]},"next_week",
{"seat":"noor"},"finish_cut","keep_quiet","next_week",
{"seat":"tavi"},"finish_cut",{"tell":[1,{"who":true,"what":true,"place":true,"why":false}]},"next_week",
{"seat":"dov"},"finish_cut",{"tell":[5,{"who":true,"what":false,"place":true,"why":false}]},"answer","next_week",
{"seat":"yuna"},"finish_cut",{"tell":[1,{"who":true,"what":true,"place":true,"why":true}]},"next_week",
{"seat":"marit"},"finish_cut","keep_quiet","next_week",
{"seat":"noor"},"finish_cut",{"tell":[7,{"who":false,"what":true,"place":true,"why":true}]},"shrug","next_week",
{"seat":"dov"},"finish_cut",{"tell":[3,{"who":true,"what":true,"place":false,"why":false}]},"next_week",
{"seat":"marit"},"finish_cut",{"tell":[4,{"who":false,"what":true,"place":false,"why":false}]},"answer","next_week",
{"seat":"kit"},"finish_cut","keep_quiet","next_week",
{"seat":"noor"},"finish_cut",{"tell":[7,{"who":true,"what":true,"place":true,"why":true}]},"next_week",
{"seat":"dov"},"finish_cut",{"tell":[10,{"who":true,"what":true,"place":true,"why":false}]},"next_week",
{"seat":"kit"},"finish_cut",{"tell":[11,{"who":true,"what":true,"place":false,"why":false}]},"next_week",
{"seat":"yuna"},"finish_cut","keep_quiet","next_week",
{"seat":"dov"},"finish_cut",{"tell":[11,{"who":true,"what":false,"place":true,"why":true}]},"next_week",
{"seat":"kit"},"finish_cut","keep_quiet","next_week",
{"seat":"tavi"},"finish_cut",{"tell":[13,{"who":false,"what":false,"place":true,"why":false}]},"next_week",
{"seat":"yuna"},"finish_cut",{"tell":[15,{"who":true,"what":false,"place":false,"why":false}]},"next_week",
{"seat":"noor"},"finish_cut",{"tell":[15,{"who":false,"what":true,"place":true,"why":false}]},"next_week",
{"seat":"kit"},"finish_cut",{"tell":[17,{"who":true,"what":true,"place":true,"why":false}]},"next_week",
{"seat":"dov"},"finish_cut","keep_quiet","next_week",
{"seat":"tavi"},"finish_cut","keep_quiet","next_week"
]}
