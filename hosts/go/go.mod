module newhire

go 1.22
