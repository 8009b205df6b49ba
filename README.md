# Core note intake

An HTTP service that takes core dumps from test machines, strips notes by each application's rules,
and stores the rest for engineers to list and download.
