curb,length
Elm St north,120
Market St east,80
