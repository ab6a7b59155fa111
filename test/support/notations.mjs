// The matches that the scripts know by name. site/src/notations.tests describes each of them.

export const matchA = "b1d3c6c4e1c3b6b5c1d2e6e5d2f4e5c5f4e3c5a5";
export const castingB = "3a13c53d11f61c12b61f12e6";
export const matchB = `${castingB}a1a3c5d4a3c5f6f4c5e5`;
export const castingC = "3a12b63d11f61c13c61f12e6";
export const matchC = `${castingC}f1d3e6c4d3b5c6c5b5d5f6e5d5f5`;
export const returnedC = "2e13f61a13c63d11d62b11a6";
export const busyMatch = "d1d3c6c4b1a2e6f5d3e4c4b3";
