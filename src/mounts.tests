const sample = "21 1 8:1 / / rw,relatime shared:1 - ext4 /dev/sda1 rw,noexec\n"
  + "34 21 8:17 / /media/my\\040disk\\134040 rw,nosuid,noexec - vfat /dev/sdb1 rw\n"

expect noexec_mount_point(sample, 21) is none
expect noexec_mount_point(sample, 34) == `/media/my disk\040`
expect noexec_mount_point(sample, 3) is none
