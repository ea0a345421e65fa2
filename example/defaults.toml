hosts = ["localhost"]

[http]
timeout = 30
retry.limit = 3
