{"id":"r1","type":"ruling","sent":"2027-01-07T09:00:00Z","by":"Pricing desk","on":"m10","decision":"meant","offers":["m9"],"note":"Confirmed by phone."}
