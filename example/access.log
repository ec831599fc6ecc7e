192.0.2.1 - - [06/Jan/2027:10:00:00 +0000] "GET /users/17 HTTP/1.1" 200 512
192.0.2.2 - - [06/Jan/2027:10:00:04 +0000] "GET /users/me HTTP/1.1" 200 512
192.0.2.3 - - [06/Jan/2027:10:00:08 +0000] "GET /users/204?fields=name HTTP/1.1" 200 512
192.0.2.4 - - [06/Jan/2027:10:00:12 +0000] "GET /files/reports%2F2026/raw HTTP/1.1" 200 512
192.0.2.1 - - [06/Jan/2027:10:00:16 +0000] "GET /users/3051 HTTP/1.1" 200 512
192.0.2.2 - - [06/Jan/2027:10:00:20 +0000] "GET /users/export HTTP/1.1" 200 512
192.0.2.3 - - [06/Jan/2027:10:00:24 +0000] "GET /v1/invoices/9001.pdf HTTP/1.1" 200 512
192.0.2.4 - - [06/Jan/2027:10:00:28 +0000] "GET /users/17 HTTP/1.1" 200 512
192.0.2.1 - - [06/Jan/2027:10:00:32 +0000] "GET /v1/invoices/9002.pdf HTTP/1.1" 200 512
192.0.2.2 - - [06/Jan/2027:10:00:36 +0000] "GET /files/100%/raw HTTP/1.1" 400 512
192.0.2.3 - - [06/Jan/2027:10:00:40 +0000] "GET /users/me HTTP/1.1" 200 512
192.0.2.4 - - [06/Jan/2027:10:00:44 +0000] "GET /v1/invoices/9017.pdf HTTP/1.1" 200 512
192.0.2.1 - - [06/Jan/2027:10:00:48 +0000] "GET /files/notes/raw HTTP/1.1" 200 512
192.0.2.9 - - [06/Jan/2027:10:00:52 +0000] "GET /wp-login.php HTTP/1.1" 404 512
192.0.2.9 - - [06/Jan/2027:10:00:56 +0000] "GET /.env HTTP/1.1" 403 512
192.0.2.2 - - [06/Jan/2027:10:01:00 +0000] "PUT /users/17/avatar HTTP/1.1" 500 512
