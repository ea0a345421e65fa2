[http]
timeout = 10
