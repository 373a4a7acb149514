Ashgrove Academy
Elm Park
Oak Hill
Riverside
St Mary's, Kew
