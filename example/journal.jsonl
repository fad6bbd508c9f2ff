{"type":"delivery","date":"2027-01-04","load":"T1","supplier":"Acme","grade":"cardboard","kg":21000}
{"type":"test","date":"2027-01-04","load":"T1","reading":{"moisture":10.5,"unwanted":1}}
{"type":"delivery","date":"2027-01-05","load":"T2","supplier":"Acme","grade":"cardboard","kg":20000}
{"type":"payment","load":"T1","reference":"week 1","amount":2520.00}
{"type":"payment","load":"T2","reference":"week 1","amount":2400.00}
{"type":"delivery","date":"2027-01-11","load":"T3","supplier":"Acme","grade":"cardboard","kg":18500}
{"type":"test","date":"2027-01-11","load":"T3","reading":{"moisture":17,"unwanted":1}}
{"type":"delivery","date":"2027-01-12","load":"T4","supplier":"Acme","grade":"cardboard","kg":22000}
{"type":"delivery","date":"2027-01-13","load":"T5","supplier":"Acme","grade":"cardboard","kg":19000}
{"type":"test","date":"2027-01-14","load":"T5","reading":{"moisture":11,"unwanted":6.5}}
{"type":"retest","date":"2027-01-20","load":"T5","reading":{"moisture":11,"unwanted":1.2}}
