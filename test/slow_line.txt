SSSS.SSSSSSSSSSSS.SSSSSSSSSSSSSSSSSSSSSS.SSSSSSSSS.SSSSSSS.SSSSS
