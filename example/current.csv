phase,id,name,days,predecessors
Design,brief,Agree the brief,10,
Design,survey,Survey the site,8,brief
Design,concept,Concept design,20,brief
Design,consult,Public consultation,15,concept
Design,detail,Detailed design,34,consult survey
Design,frozen,Design frozen,0,detail
Approvals,planning,Planning permission,62,consult
Approvals,regs,Building regulations,15,frozen
Approvals,tender,Tender,20,frozen
Approvals,contract,Contract signed,0,planning regs tender
Build > Groundwork,setup,Set up the site,5,contract
Build > Groundwork,asbestos,Remove asbestos,9,setup
Build > Groundwork,clear,Demolish the depot,12,asbestos
Build > Groundwork,piling,Piling,21,clear
Build > Groundwork,drains,Drains,12,clear
Build > Groundwork,slab,Ground slab,10,piling drains
Build > Shell,steel,Make the steel,45,contract
Build > Shell,frame,Put up the frame,16,slab steel
Build > Shell,roof,Roof,18,frame
Build > Shell,walls,Outer walls,25,frame
Build > Shell,glass,Make the glazing,85,contract
Build > Shell,glaze,Fit the glazing,10,walls glass
Build > Shell,tight,Weathertight,0,roof glaze
Build > Services,power,Connect the mains,30,slab
Build > Services,wiring,Wiring,25,tight
Build > Services,heating,Heating and ventilation,25,tight
Build > Services,lift,Lift,15,tight power
Fit-out,plaster,Plastering,15,wiring heating
Fit-out,floors,Floors,10,plaster
Fit-out,paint,Painting,12,plaster
Fit-out,shelves,Shelving,10,floors paint
Fit-out,network,Computers and network,8,floors power
Outside,paving,Paving,15,tight
Outside,planting,Planting,8,paving
Handover,testing,Test the services,10,lift network shelves
Handover,snags,Put faults right,10,testing
Handover,keys,Keys handed over,0,snags planting
Handover,books,Move the books in,10,keys
Handover,training,Train the staff,5,keys
Handover,open,Library opens,0,books training
