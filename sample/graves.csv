id,surname,details
A-1,Kowalski,"Jan, 1851-1919"
A-2,Kowalska,"Zofia, 1856-1931"
B-7,Kovalsky,"John, 1880-1944"
C-3,Nowak,"Piotr, 1902-1939"
C-4,Nowakówna,"Helena, 1925-1942"
D-9,Szymański,"Ignacy, 1833-1897"
