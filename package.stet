stet 55 sha384:26ddffcae810c9e652173bd82c143449b901fbec22662ef3d37be99e9c436ea6b13803723d2f2c6d0cbd96cded67af8a

// All that this program may access. If its code needs more, stet check says what to add.
limits src/main.stet
  may read args, /proc/self/fdinfo/*, /proc/*/fd, /proc/*/fdinfo/*, /proc/*/maps, /proc/*/statm
  may read /proc/*/status, /proc/*/task
  may edit $--output
  may run /bin/cat /proc/self/limits, /bin/false *

foreign src/linux trusted
