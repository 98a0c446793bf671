
530102482 17849 6 4 17180

