module grocery

go 1.24
