{"inbox":{"permitted":[[{"child":"6c5329fcb3fdda5f461267dead47f337","year":2027},[{"number":1,"birthday":{"child":"6c5329fcb3fdda5f461267dead47f337","year":2027},"born":"2022-01-07","first_name":"Mia","family":"3d9fc4bde7ceef058d65b00186e79c1f","message":"","is_message_withheld":false}]],[{"child":"cf4ddda39a3791f470139fafcc917abc","year":2027},[{"number":2,"birthday":{"child":"cf4ddda39a3791f470139fafcc917abc","year":2027},"born":"2021-01-07","first_name":"Leo","family":"3d9fc4bde7ceef058d65b00186e79c1f","message":"","is_message_withheld":false}]],[{"child":"83aac9e5751894e10935688c689d2428","year":2027},[{"number":4,"birthday":{"child":"83aac9e5751894e10935688c689d2428","year":2027},"born":"2020-01-07","first_name":"Tom","message":"ring 07700 900123","is_message_withheld":false}]],[{"child":"fd71d4f8c22bec86327803da61a952c3","year":2027},[{"number":5,"birthday":{"child":"fd71d4f8c22bec86327803da61a952c3","year":2027},"born":"2020-01-01","first_name":"Ivy","message":"","is_message_withheld":false}]]],"withdrawn":[],"birthdays":[[1,{"child":"6c5329fcb3fdda5f461267dead47f337","year":2027}],[2,{"child":"cf4ddda39a3791f470139fafcc917abc","year":2027}],[3,{"child":"6c5329fcb3fdda5f461267dead47f337","year":2027}],[4,{"child":"83aac9e5751894e10935688c689d2428","year":2027}],[5,{"child":"fd71d4f8c22bec86327803da61a952c3","year":2027}]],"surnames":{"everyone":{"sizes":[5,4],"codes":["9706987d633e05a0d2931c21108b37e8","b26d28f46ceba1518fad6a7122320240","3abd72ec6352d6085d85e34f0478dca7","530c4fc0e55038578184991c3f991043","ccb1ef5715f0cf9e282936b207c448d7"]},"by_family":{"3d9fc4bde7ceef058d65b00186e79c1f":{"sizes":[5,4],"codes":["9706987d633e05a0d2931c21108b37e8","b26d28f46ceba1518fad6a7122320240","3abd72ec6352d6085d85e34f0478dca7"]}}},"set_aside":[3]},"schedule":{"breaks":{},"stages":[]}}