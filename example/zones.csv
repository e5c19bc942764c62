zone,curb,from,to
A,Elm St north,0,90
truck,*,,
