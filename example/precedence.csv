kind,rank
fire access,1
street cleaning,2
overnight ban,2
loading zone,3
time limit,3
