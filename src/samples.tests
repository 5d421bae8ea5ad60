// Pieces of input that the tests share.

pub const isa = "ISA*00*          *00*          *ZZ*SHOP           *ZZ*DEPOT          *240115*1200*U*00401*000000001*0*P*>~"
pub const gs = "GS*AN*SHOP*DEPOT*20240115*1200*1*X*004010~"
pub const iea = "IEA*1*000000001~"
