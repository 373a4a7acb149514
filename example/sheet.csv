Reference,First,Second,Third
2027/0041,Oak Hill,Riverside = Elm Park,"St Mary's, Kew"
2027/41,Riverside
