hosts = ["string"]

[http]
timeout = "integer"
retry.limit = "integer"

[labels]
"*" = "string"
