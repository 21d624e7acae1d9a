{"id":"DRAFT","place":"/farms/FARM/cows#move","path":"/farms/FARM/cows","key":"FARM[[[\"cows\"],\"{\\\"kind\\\":\\\"list\\\",\\\"isOptional\\\":false,\\\"names\\\":[],\\\"parts\\\":[{\\\"kind\\\":\\\"record\\\",\\\"isOptional\\\":false,\\\"names\\\":[\\\"tag\\\",\\\"cow_id\\\"],\\\"parts\\\":[{\\\"kind\\\":\\\"text\\\",\\\"isOptional\\\":false,\\\"names\\\":[],\\\"parts\\\":[],\\\"rowKey\\\":null,\\\"hasPassword\\\":false},{\\\"kind\\\":\\\"text\\\",\\\"isOptional\\\":true,\\\"names\\\":[],\\\"parts\\\":[],\\\"rowKey\\\":null,\\\"hasPassword\\\":false}],\\\"rowKey\\\":null,\\\"hasPassword\\\":false}],\\\"rowKey\\\":null,\\\"hasPassword\\\":false}\",[0,\"\",\"\",null,false,[]],[0,\"\",\"\",null,false,[[0,\"\",\"\",null,false,[[0,\"41\",\"41\",null,false,[]],[1,\"COW_41\",\"COW_41\",null,false,[]]]],[0,\"\",\"\",null,false,[[0,\"52\",\"52\",null,false,[]],[1,\"COW_52\",\"COW_52\",null,false,[]]]]]]],[[\"to\",\"date\"],\"{\\\"kind\\\":\\\"parsed\\\",\\\"isOptional\\\":false,\\\"names\\\":[],\\\"parts\\\":[],\\\"rowKey\\\":null,\\\"hasPassword\\\":false}\",[0,\"\",\"\",null,false,[]],[0,\"2027-03-01\",\"2027-03-01\",null,false,[]]],[[\"ticked\"],\"{\\\"kind\\\":\\\"list\\\",\\\"isOptional\\\":false,\\\"names\\\":[],\\\"parts\\\":[{\\\"kind\\\":\\\"text\\\",\\\"isOptional\\\":false,\\\"names\\\":[],\\\"parts\\\":[],\\\"rowKey\\\":null,\\\"hasPassword\\\":false}],\\\"rowKey\\\":null,\\\"hasPassword\\\":false}\",[0,\"\",\"\",null,false,[]],[0,\"\",\"\",null,false,[[0,\"COW_41\",\"COW_41\",null,false,[]],[0,\"COW_52\",\"COW_52\",null,false,[]]]]]]","presets":[[["cows"],"{\"kind\":\"list\",\"isOptional\":false,\"names\":[],\"parts\":[{\"kind\":\"record\",\"isOptional\":false,\"names\":[\"tag\",\"cow_id\"],\"parts\":[{\"kind\":\"text\",\"isOptional\":false,\"names\":[],\"parts\":[],\"rowKey\":null,\"hasPassword\":false},{\"kind\":\"text\",\"isOptional\":true,\"names\":[],\"parts\":[],\"rowKey\":null,\"hasPassword\":false}],\"rowKey\":null,\"hasPassword\":false}],\"rowKey\":null,\"hasPassword\":false}",[0,"","",null,false,[]],[0,"","",null,false,[[0,"","",null,false,[[0,"41","41",null,false,[]],[1,"COW_41","COW_41",null,false,[]]]],[0,"","",null,false,[[0,"52","52",null,false,[]],[1,"COW_52","COW_52",null,false,[]]]]]]],[["to","date"],"{\"kind\":\"parsed\",\"isOptional\":false,\"names\":[],\"parts\":[],\"rowKey\":null,\"hasPassword\":false}",[0,"","",null,false,[]],[0,"2027-03-01","2027-03-01",null,false,[]]],[["ticked"],"{\"kind\":\"list\",\"isOptional\":false,\"names\":[],\"parts\":[{\"kind\":\"text\",\"isOptional\":false,\"names\":[],\"parts\":[],\"rowKey\":null,\"hasPassword\":false}],\"rowKey\":null,\"hasPassword\":false}",[0,"","",null,false,[]],[0,"","",null,false,[[0,"COW_41","COW_41",null,false,[]],[0,"COW_52","COW_52",null,false,[]]]]]],"changes":[[["cows"],"{\"kind\":\"list\",\"isOptional\":false,\"names\":[],\"parts\":[{\"kind\":\"record\",\"isOptional\":false,\"names\":[\"tag\",\"cow_id\"],\"parts\":[{\"kind\":\"text\",\"isOptional\":false,\"names\":[],\"parts\":[],\"rowKey\":null,\"hasPassword\":false},{\"kind\":\"text\",\"isOptional\":true,\"names\":[],\"parts\":[],\"rowKey\":null,\"hasPassword\":false}],\"rowKey\":null,\"hasPassword\":false}],\"rowKey\":null,\"hasPassword\":false}",[0,"","",null,false,[[0,"","",null,false,[[0,"41","41",null,false,[]],[1,"COW_41","COW_41",null,false,[]]]],[0,"","",null,false,[[0,"52","52",null,false,[]],[1,"COW_52","COW_52",null,false,[]]]]]],[0,"","",null,false,[[0,"","",null,false,[[0,"41","41",null,false,[]],[1,"COW_41","COW_41",null,false,[]]]],[0,"","",null,false,[[0,"9","9",null,false,[]],[5,"","",null,false,[]]]]]]],[["tags"],"{\"kind\":\"text\",\"isOptional\":false,\"names\":[],\"parts\":[],\"rowKey\":null,\"hasPassword\":false}",[0,"","",null,false,[]],[0,"41, 9","41, 9",null,false,[]]]],"fields":{"tags":[{"label":"Tags","text":"41, 9"}]},"changedAt":1803891600327}
