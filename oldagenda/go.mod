module oldagenda

go 1.23
