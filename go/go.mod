module captions

go 1.24
