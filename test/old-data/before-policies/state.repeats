M<=!BHÌ^£e s²ç@q_2ygR§2tÈkéI%Ø1×