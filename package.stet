stet 55 sha384:26ddffcae810c9e652173bd82c143449b901fbec22662ef3d37be99e9c436ea6b13803723d2f2c6d0cbd96cded67af8a

// All that this program may access. If its code needs more, stet check says what to add.
limits src/main.stet
  may listen on 127.0.0.1:$--feed-port, 127.0.0.1:$--client-port
  may edit $--data, data
  // This program makes no backups. But server/state_machine looks for a backup's receipt here, if
  // the variable is set, and then refuses an empty data folder, as it does with DATA_THERE=1.
  may read $BACKUP_SENT
