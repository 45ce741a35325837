module glue

go 1.23

require oldagenda v0.0.0

replace oldagenda => ./oldagenda
