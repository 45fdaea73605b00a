{"moves":[
{"seat":"noor"},"finish_cut","keep_quiet","next_week",
{"seat":"tavi"},"finish_cut",{"tell":[4,{"who":false,"what":true,"place":true,"why":false}]},"next_week",
{"seat":"dov"},"finish_cut","keep_quiet","next_week",
{"seat":"kit"},"finish_cut",{"tell":[4,{"who":false,"what":true,"place":false,"why":false}]},"next_week",
{"seat":"yuna"},"finish_cut",{"tell":[1,{"who":true,"what":true,"place":true,"why":false}]},"next_week",
{"seat":"noor"},"finish_cut",{"tell":[5,{"who":true,"what":true,"place":false,"why":false}]},"next_week",
{"seat":"dov"},"finish_cut","keep_quiet","next_week",
{"seat":"marit"},"finish_cut","keep_quiet","next_week",
{"seat":"tavi"},"finish_cut",{"tell":[6,{"who":true,"what":true,"place":true,"why":true}]},"next_week",
{"seat":"noor"},"finish_cut",{"tell":[3,{"who":false,"what":true,"place":true,"why":false}]},"shrug","next_week",
{"seat":"dov"},"finish_cut",{"tell":[4,{"who":true,"what":true,"place":true,"why":false}]},"next_week",
{"seat":"tavi"},"finish_cut","keep_quiet","next_week",
{"seat":"marit"},"finish_cut","keep_quiet","next_week",
{"seat":"dov"},"finish_cut",{"tell":[9,{"who":true,"what":false,"place":false,"why":false}]},"next_week",
{"seat":"kit"},"finish_cut",{"tell":[9,{"who":true,"what":true,"place":false,"why":false}]},"next_week",
{"seat":"marit"},"finish_cut",{"tell":[9,{"who":true,"what":false,"place":true,"why":false}]},"shrug","next_week",
{"seat":"dov"},"finish_cut","keep_quiet","next_week",
{"seat":"kit"},"finish_cut",{"tell":[14,{"who":false,"what":true,"place":true,"why":false}]},"next_week",
{"seat":"marit"},"finish_cut",{"tell":[12,{"who":true,"what":false,"place":false,"why":false}]},"next_week",
{"seat":"yuna"},"finish_cut",{"tell":[16,{"who":false,"what":true,"place":false,"why":false}]},"next_week",
{"seat":"noor"},"finish_cut",{"tell":[15,{"who":false,"what":true,"place":true,"why":true}]},"next_week",
{"seat":"marit"},"finish_cut",{"tell":[13,{"who":true,"what":true,"place":true,"why":false}]},"next_week",
{"seat":"kit"},"finish_cut",{"tell":[17,{"who":true,"what":true,"place":false,"why":true}]},"answer","next_week",
{"seat":"yuna"},"finish_cut",{"tell":[14,{"who":true,"what":true,"place":true,"why":true}]},"next_week"
]}
