flight,from,to,departs,arrives
XA101,AMS,LHR,2027-03-01T07:00+01:00,2027-03-01T07:20Z
XA102,LHR,AMS,2027-03-01T08:10Z,2027-03-01T10:30+01:00
XA201,AMS,MAD,2027-03-01T11:15+01:00,2027-03-01T13:50+01:00
XA202,MAD,AMS,2027-03-02T08:00+01:00,2027-03-02T10:35+01:00
XA301,AMS,OSL,2027-03-02T11:30+01:00,2027-03-02T13:15+01:00
XA302,OSL,AMS,2027-03-02T14:00+01:00,2027-03-02T15:50+01:00
XA401,CPH,OSL,2027-03-02T09:00+01:00,2027-03-02T10:10+01:00
XA402,OSL,CPH,2027-03-02T10:50+01:00,2027-03-02T12:00+01:00
XA404,OSL,CPH,2027-03-02T13:00+01:00,2027-03-02T14:10+01:00
XA501,CPH,LIS,2027-03-02T19:00+01:00,2027-03-02T21:45Z
