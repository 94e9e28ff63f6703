{"id":"o1","type":"offer","sent":"2027-01-04T09:00:00Z","reference":"Q-1","origin":"Busan","destination":"Genoa","cargo":"tyres","expires":"2027-01-15T17:00:00Z","charges":[{"name":"Freight","amount":"1900.00","currency":"USD"},{"name":"Fuel","amount":"60.40","currency":"USD"}]}
{"id":"a1","type":"amendment","sent":"2027-01-05T09:00:00Z","reference":"Q-1","charges":[{"name":"Freight","amount":"2050.00"}]}
{"id":"y1","type":"acceptance","sent":"2027-01-06T09:00:00Z","reference":"Q-1","total":{"USD":"1960.40"}}
{"id":"y2","type":"acceptance","sent":"2027-01-07T09:00:00Z","reference":"Q-1"}
