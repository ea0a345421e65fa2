[labels]
owner = "me"
