id,model,region,battery,installed,beta
th-001,T100,eu,92,2.3.1,true
th-002,T100,us,64,2.3.1,false
th-003,T200,us,88,2.4.0-rc.1,false
th-004,T200,,75,2.2.0,false
th-005,T200,apac,15,2.3.1,true
th-006,T100,apac,71,2.3.0,
th-007,T300,us,99,1.9.0,false
th-008,T200,eu,55,2.3.1,false
th-009,T100,us,80,2.10.0,false
th-010,T200,us,,2.3.1,false
th-011,T100,apac,47.5,2.1,false
th-012,T200,us,100,2.3.1,false
