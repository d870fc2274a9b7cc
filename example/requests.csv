id,received,family,donor,intention,date,time,anniversary,may_move_days,may_share,may_forward,offering
R1,2027-01-04,Murphy,Kate Murphy,† John Murphy,2027-03-07,10:00,,3,,,100
R2,2027-01-05,Nguyen,Lan Nguyen,† Minh Nguyen,2027-03-07,10:00,yes,,,,5
R3,2027-01-05,Murphy,Sean Murphy,† Nora Murphy,2027-03-13,,yes,,,,10
R4,2027-01-06,Okafor,Ada Okafor,In thanksgiving,2027-03-07,,,,,,10
R5,2027-01-06,Rossi,Gina Rossi,For the health of Paolo Rossi,2027-03-10,,,,yes,,10
R6,2027-01-07,Kowalski,Jan Kowalski,† Maria Kowalska,2027-03-10,,,,yes,,
R7,2027-01-07,Murphy,Kate Murphy,The Murphy family,2027-03-14,,,,,yes,10
