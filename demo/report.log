09:10:00 [assets] error 2: nothing is called 0x792FB870
09:11:03 [assets] error 2: nothing is called 0x54AA9B8D
09:12:06 [assets] error 2: nothing is called 0x838FF264
