# The image of a small web server, in the order that it first grew.

private /root/.ssh

layer

step Unpack Debian
  takes 25s
  adds /usr/bin/apt 74MB 12.5
  adds /usr/lib/libc.so 13MB 2.36
  adds /usr/lib/libssl.so 5MB 3.0.11

layer

step Copy the app's source
  takes 3s
  reads src
  adds /build/src 4MB

step Install OpenSSL
  takes 50s
  reads /usr/bin/apt
  adds /usr/lib/libssl.so 6MB 3.0.15

layer

# The key lets the build fetch the company's own packages.
step Copy the deploy key
  takes 1s
  reads secrets/deploy_key
  adds /root/.ssh/deploy_key 3kB

step Install the compiler
  takes 2m10s
  reads /usr/bin/apt
  adds /usr/bin/gcc 240MB 12.2

layer

step Fetch private packages
  takes 1m35s
  reads packages.lock /root/.ssh/deploy_key
  adds /build/packages 120MB

step Compile the server
  takes 3m20s
  reads /build/src /build/packages /usr/bin/gcc /usr/lib/libssl.so
  adds /srv/server 38MB

layer

step Remove the deploy key
  takes 1s
  deletes /root/.ssh

step Remove the build tools
  takes 12s
  deletes /build /usr/bin/gcc

layer

step Install nginx
  takes 40s
  reads /usr/bin/apt
  adds /usr/sbin/nginx 9MB 1.22
  adds /etc/nginx/nginx.conf 2kB stock

step Install fonts and locales
  takes 1m15s
  reads /usr/bin/apt
  adds /usr/share/fonts 160MB

step Harden nginx
  takes 2s
  reads config/nginx.conf
  adds /etc/nginx/nginx.conf 3kB hardened

# The last half year.

update Jul 06 release 4.1
  changes src/routes.c packages.lock

patch Jul 15 OpenSSL handshake crash
  reruns Install OpenSSL

update Aug 03 release 4.2
  changes src

patch Aug 19 nginx header overflow
  changes /usr/sbin/nginx

patch Sep 02 disable weak ciphers
  changes config/nginx.conf

update Sep 14 release 4.3
  changes src

patch Oct 07 libc heap overflow
  changes /usr/lib/libc.so

patch Oct 22 rotate the deploy key
  changes secrets/deploy_key

update Nov 09 release 4.4
  changes src

patch Nov 24 fix an injection in search
  changes src/search.c

patch Dec 08 OpenSSL certificate check
  reruns Install OpenSSL

update Dec 14 release 4.5
  changes src
