module cutsnap

go 1.22
