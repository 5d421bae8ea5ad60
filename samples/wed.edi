ISA*00*          *00*          *ZZ*SHOP           *ZZ*DEPOT          *240117*1200*U*00401*000000003*0*P*>~
GS*AN*SHOP*DEPOT*20240117*1200*1*X*004010~
ST*180*0001~
BGN*00*RMA3*20240117~
RDR*RT*DM~
BLI*UP*333*4~
SE*5*0001~
GE*1*1~
IEA*1*000000003~
