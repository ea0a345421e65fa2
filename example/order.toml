# Each environment's layers. A later file overrides an earlier one.
production = ["defaults.toml", "cloud.toml", "production.toml"]
staging = ["defaults.toml", "cloud.toml"]
preview = ["defaults.toml", "cloud.toml"]
dev = ["defaults.toml", "dev.toml"]
