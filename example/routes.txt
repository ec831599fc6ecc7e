# The routes in the service's documentation.
GET /users/me
GET /users/{id}
PUT /users/{id}/avatar
GET /files/{name}/raw
GET /health
