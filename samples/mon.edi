ISA*00*          *00*          *ZZ*SHOP           *ZZ*DEPOT          *240115*1200*U*00401*000000001*0*P*>~
GS*AN*SHOP*DEPOT*20240115*1200*1*X*004010~
ST*180*0001~
BGN*00*RMA1*20240115~
RDR*RT*DM~
BLI*UP*111*2~
BLI*VN*AB-2*01.500*LB~
RDR*SC~
SE*7*0001~
ST*180*0002~
BGN*00*RMA2*20240115~
RDR*RT*DM~
BLI*UP*222*5~
SE*5*0002~
ST*180*0003~
BGN*00*RMA3*20240115~
RDR*RT*DM~
BLI*UP*333*4~
SE*5*0003~
GE*3*1~
IEA*1*000000001~
