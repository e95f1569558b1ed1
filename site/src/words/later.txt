monday tuesday wednesday thursday friday saturday sunday
january february april june july august september october november december
anniversary bridesmaid christmas congrats congratulations diwali easter eid graduation halloween
hanukkah pregnant retirement sweetheart valentine
