module holdrouter

go 1.24
