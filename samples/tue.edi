ISA*00*          *00*          *ZZ*SHOP           *ZZ*DEPOT          *240116*1200*U*00401*000000002*0*P*>~
GS*AN*SHOP*DEPOT*20240116*1200*1*X*004010~
ST*180*0001~
BGN*05*RMA2*20240116~
RDR*RT*DM~
BLI*UP*222*3~
SE*5*0001~
ST*180*0002~
BGN*01*RMA3*20240116~
SE*3*0002~
GE*2*1~
IEA*1*000000002~
