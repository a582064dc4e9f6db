f0994df3 6918ed0b b86d57e8 97b6339c 2332d743 e1f78ffa 7bce1feb 8ac416bd ac151b82 e5fe0852
fe910e7c 115f4a9b 9e899e26 4c2f2ce2 27b37dc2 a4d6a298 fb6ffa3d 8875680e aa996c0f c727d9c1
c961f728 f7befaf1 74cdc8d6 9a00875d 0adc4396 90133a3a 4a004c9b c3e276bb 38ac8161 d2b6fec9
e1f808a2 f90d49b4 2efad42a 55c25240 eba03e24 5fd952ca 661b9010 93f1b9f9 3d181cd8 c210546c
3fadbf65 6881bea5 6d932ea7 d3ac5487 ba4769c9 c38fd11e 798b4aaf dd182e52 41606acc a0c484f4
fb762c70 ddeaec69 a4abdd33 6a3fd7c3 9032f9f8 0e43a2be 7c893ea7 45a0ba27 d393b1d2 cc89751b
39aa3095 1d7ba024 671bb6d8 b965de9f 98937e39 33f6eb8c c3397cf9 7a5dd14b 20b2a81d 22e5ade7
c8a92221 a2a028d9 04b5cfb6 6e81908a 58bcf30d 41e49f41 ef845d42 f227b8fe 8cf91fae 06f8cf2d
85bf2683 5d7ada59 15a2b1a9 3d8fc8a7 0da8b393 fc7fb299 4d8a1be4 fc2cbf36 d4c15832 a877eaac
42c356b8 d4850e8d 06178078 bb790a35 45270e52 e94e1282 b57a62d2 effcb9c1 cd5c5ec5 435de22b
74fe449c c5339f28 0c38fcdd f2f047fd 8b89407e 8694e0ae 6cce3b77 5ffabe3c b46e3cc2 f59ba890
088fd36d ccc438aa 39837ce6 1618bac2 080ff02a 8aa43829 5333e808 6a5cdfca a5a7126a 17820c4c
950dca93 7099ebe5 9c41f188 e1290246 edd2c572 b40b4d77 4805ab48 32d67764 e26a8652 35e5c12b
57d265ed edfdd534 98a7be6f bac1fe3b c82705cf dd152174 773a670f 2a653395 41c3513c 0e94a53f
f203a33b ce57bacd 73d822f6 20912d4b 45ccc770 9873f73c 08e86744 f8ecbb4c fbfa0185 027079c1
f19c91cb 3ffe56a3 cc96b81b 72d9cbff f9fbe5c7 31a28061 7b9da5fa 2f6322ae e9e08b56 fc093454
9ef7aa83 22c77c54 6a78b4a3 edaa409a 4199aa0c 1041edb7 c8791f80 2a2bcff0 ee65b4fc 65baf391
b6a7c357 9394dd41 cbba26d6 a78f51dd 9f7b6b6d 80a2303e 0c1f7d40 9e43535d 570a1b27 37539167
a1873ed6 a4699a6b 4e2fc563 1a9f9086 0b2d2b22 ba9e6335 0d0c588d 82f1b1a5 5b9e6272 a129528f
390ea722 ddbbffe9 b5577e9a 5c9059ac 512d30ab 486284aa d0a0dfe4 d273e728 a7f59a9c 7c58094d
4377499c a54c29b5 d8c43ca9 0788b2ee 7b656b08 f8924c9d 52ab8707 71b7ac53 e7d77f6f 3a32c520
113a5d5d 7d634d6a ec6b57ed 879e5085 bd57f342 998bb19b 0d6ab601 aab6f836 21c31322 b808bf2c
df6d5498 102a9e81 20726de5 d5113aef bb32d7b0 31597969 5d73fbd0 383cf35e 02aa18af bc188cf4
a7154dfb 4832e9d2 49a08e16 7d0621e8 de6c16f5 1e5e42cd e070ce5c b2211ed1 fdacf4f8 d9635180
5a9cbbf2 03d22eb1 9757cb9c fc926eb6 f6349f7d 96544d5c 242144a2 99905a11 1d9933c1 2a201bde
2e24c033 0db01b29 acf3cc69 c2a2ac5b 82e68b5b 0b0f6be2 2568af7a 70c66d9d 2a6ee488 40154781
584c9541 5cc5fa2a 0dfeaf1d 38a367c9 863c57d4 ea19b206 3cb13562 ceee16fb dbdffa07 90adc45a
a17c8d3d a5700ca0 623fc2a9 f875b849 14d38fdb 90cf41d5 c55cb094 00579c16 7ddbaeac c2cb45b8
572fc213 055df2d5 3e2db45d d6ce91ea cbb00ff8 fd026e0c 8a3adcae 9523f648 1ce8bccb 7b3d8f09
34107377 d293a410 72fa54de e4c24093 e53d45bb 1913233e c6bec858 57548281 7ac3bc3d 4deee057
0145281c 3a3c3eda f1e4f3a8 1f31bcf6 7e55926b 10ab8f75 77254aa6 448bf293 fd7983d4 5f7be726
728ce55a 8f4abb49 2351906d e3c50176 f7810034 b3bc9859 e5b05a8d ca6408dc ce7bc3c9 b33b6b6c
34097351 50f2700e e902fa6a ea852453 3c89d5e0 1c14f095 11a6c5d7 b29f2a8d 7de24162 464d8eee
a32ce551 5830b6f0 6df22b01 076395e6 17646309 dc0fbb6d 9a229138 e4598b6c 696074d7 10b56586
a14c5a5d f9e67b79 64607780 edcf61c5 d6f6b072 55611aa1 77d1ab5e c3dd08f9 3fbde1de 26bcd13e
cdcf0b1d c9b4f504 adf66594 335596f7 d83036dd 267b3f29 e23f138b 4a4290a5 28ab98b0 162747fc
1d84ad9a 3c6b8f27 e60765ad 93c2b7a5 5fbaccca
