hosts = ["a.example", "b.example"]

[http]
timeout = 5
