{"id":"m1","type":"request","sent":"2027-01-04T08:00:00Z","origin":"Shanghai","destination":"Rotterdam","cargo":"2 x 40HC tiles"}
{"id":"m2","type":"offer","sent":"2027-01-04T09:00:00Z","reference":"Q-101","origin":"Shanghai","destination":"Rotterdam","cargo":"2 x 40HC tiles","expires":"2027-01-15T17:00:00Z","charges":[{"name":"Ocean freight","amount":"4200.00","currency":"USD"},{"name":"Fuel","amount":"610.40","currency":"USD","expires":"2027-01-08T17:00:00Z"},{"name":"Terminal handling","amount":"430.00","currency":"EUR"}]}
{"id":"m3","type":"amendment","sent":"2027-01-05T10:00:00Z","reference":"Q-101","charges":[{"name":"Ocean freight","amount":"3950.00"}]}
{"id":"m4","type":"acceptance","sent":"2027-01-05T22:30:00+08:00","origin":"shanghai","destination":"rotterdam","cargo":"2 x 40HC tiles"}
{"id":"m5","type":"offer","sent":"2027-01-04T11:00:00Z","reference":"Q-102","origin":"Busan","destination":"Genoa","cargo":"1 x 20GP tyres","expires":"2027-01-11T17:00:00Z","charges":[{"name":"Ocean freight","amount":"1900.00","currency":"USD"}]}
{"id":"m6","type":"amendment","sent":"2027-01-06T09:00:00Z","received":"2027-01-06T09:40:00Z","refers_to":"m5","charges":[{"name":"Peak season","amount":"250.00","currency":"USD"}]}
{"id":"m7","type":"acceptance","sent":"2027-01-06T09:15:00Z","received":"2027-01-06T09:20:00Z","reference":"Q-102","total":{"USD":"1900.00"}}
{"id":"m8","type":"offer","sent":"2027-01-05T13:00:00Z","reference":"Q-103","origin":"Santos","destination":"Hamburg","cargo":"18 t coffee","expires":"2027-01-12T17:00:00Z","charges":[{"name":"Direct sailing","amount":"2750.00","currency":"USD"}]}
{"id":"m9","type":"offer","sent":"2027-01-05T13:05:00Z","reference":"Q-103","origin":"Santos","destination":"Hamburg","cargo":"18 t coffee","expires":"2027-01-12T17:00:00Z","charges":[{"name":"Via Algeciras","amount":"2390.00","currency":"USD"}]}
{"id":"m10","type":"acceptance","sent":"2027-01-06T15:00:00Z","reference":"Q-103"}
{"id":"m11","type":"offer","sent":"2027-01-04T14:00:00Z","reference":"Q-104","origin":"Leeds","destination":"Lyon","cargo":"6 pallets paint","charges":[{"name":"Road freight","amount":"840.00","currency":"GBP"}]}
{"id":"m12","type":"withdrawal","sent":"2027-01-05T08:00:00Z","reference":"Q-104"}
{"id":"m13","type":"acceptance","sent":"2027-01-05T12:00:00Z","refers_to":"m11"}
