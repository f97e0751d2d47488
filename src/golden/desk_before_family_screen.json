{"inbox":{"permitted":[[{"child":"6c5329fcb3fdda5f461267dead47f337","year":2027},[{"number":1,"birthday":{"child":"6c5329fcb3fdda5f461267dead47f337","year":2027},"born":"2022-01-07","first_name":"Mia","family":"3f524cdc07a11d7c6220bdb049fe8dd4","message":"love from all the patels","is_message_withheld":false}]],[{"child":"cf4ddda39a3791f470139fafcc917abc","year":2027},[{"number":2,"birthday":{"child":"cf4ddda39a3791f470139fafcc917abc","year":2027},"born":"2022-01-07","first_name":"Leo","family":"3f524cdc07a11d7c6220bdb049fe8dd4","message":"","is_message_withheld":false}]],[{"child":"186eb2130d586cd36e159b65df0785de","year":2027},[{"number":3,"birthday":{"child":"186eb2130d586cd36e159b65df0785de","year":2027},"born":"2022-01-07","first_name":"EdJones","message":"","is_message_withheld":false}]]],"withdrawn":[],"birthdays":[[1,{"child":"6c5329fcb3fdda5f461267dead47f337","year":2027}],[2,{"child":"cf4ddda39a3791f470139fafcc917abc","year":2027}],[3,{"child":"186eb2130d586cd36e159b65df0785de","year":2027}]]},"schedule":{"breaks":{},"stages":[]}}
