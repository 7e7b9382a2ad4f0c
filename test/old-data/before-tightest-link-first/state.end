
2203815698 8602 8 3 7344
