# The image of a small web server, in the order that it first grew.

layer

step Unpack Debian
  takes 25s

layer

step Copy the app's source
  takes 3s

step Install OpenSSL
  takes 50s

layer

step Copy the deploy key
  takes 1s

step Install the compiler
  takes 2m10s

layer

step Fetch private packages
  takes 1m35s

step Compile the server
  takes 3m20s

layer

step Remove the deploy key
  takes 1s

step Remove the build tools
  takes 12s

layer

step Install nginx
  takes 40s

step Install fonts and locales
  takes 1m15s

step Harden nginx
  takes 2s
